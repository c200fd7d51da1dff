dağlar kızlar yollar kuşlar kârlar sükûtlar evler diller gözler güller millîler
dağım kızım yolum kuşum kârım sükûtum evim dilim gözüm gülüm millîyim
saatlerde kalpler hâlâ geliyorken akşamki kitaplarımız rüzgârı mahkûmu
Van'da Muş’ta İzmir'in Bolu’nun 'gül' ‘al’ a''a a‘a a`a a-a a1a al al
