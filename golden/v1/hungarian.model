SLV1“*;6+ๆOý=ฝฬQ้ซ๐ฎZYzะ์MๆฑÛ8”ปÞÞÿฺกU.คิฬ$ฅร=่5ศrขpณ“?oฯ{Þฯþใ