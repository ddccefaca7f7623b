stet 55 sha384:26ddffcae810c9e652173bd82c143449b901fbec22662ef3d37be99e9c436ea6b13803723d2f2c6d0cbd96cded67af8a

// All that this program may access.
limits src/main.stet
  may listen on 127.0.0.1:($PORT or 8080)
  may edit ($DATA or data)
  // If an operator sets this, the store checks at startup that its data isn't older than a backup.
  may read $BACKUP_SENT
  // So the rules on saved data are proved for every change.
  nobody may use saved_state.Tx.skip_proof
