Öp‚?%±I&ÑÓW"#¿MxÇþwvÊ‹ïÉ»Üo	