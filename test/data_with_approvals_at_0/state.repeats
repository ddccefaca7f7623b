ßž]ÒË8?ˆ"Ø€áÚ¹Ì	à°†>‘M=5hAÊ7