SLV2E/ ª!'ÃL‚tÉ´Ð§…°7Ã(Øi=øeº¥:>ÇC?Èm‹„®–·k:O œN¯e&£Ï=±Ü”\u3hv«	VÜYAïðÜPú“F|DüKã§­\t:@æ(F)³EôÏ¼YWæ´Œ+tzÍ¦ý§}¯½šÖË,ÃŠ2 Y&Ê\–E…Oƒ–