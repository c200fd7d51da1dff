ry®ÁZ5Fˆ¨üXú–u+	Ëc¹Ü+ú]†VµíÈ‡o7ã‡­·»T­gå¹–1yà™†Rf•