SLV1E/ ª!'ÃL‚tÉ´Ð§…°7Ã(Øi=øeº¥:>ÇC?Èm‹„®–·k:O œN¯e&£Ï=±Ü”\t¥á#Þ]¾uºÊdˆNåU%æ.xWì÷ÔÒ‰™PÑšYØ»r¨_Àš;ÁÔL?i{Z;f4&=£î&Ó“‹wæv•z‚