»AZ¥Œ¨5ÞÆG¸Ì´e¦^ž¨øDp¦ÆEê‘Y¿ÎnÚûñ ¨.A"ëŸ¶Ã