Yüksek yüksek tepelere ev kurmasınlar
Aşrı aşrı memlekete kız vermesinler
Annesinin bir tanesini hor görmesinler

Uçan da kuşlara malum olsun
Ben annemi özledim
Hem annemi hem babamı
Ben köyümü özledim

Babamın bir atı olsa binse de gelse
Annemin yelkeni olsa açsa da gelse
Kardeşlerim yollarımı bilse de gelse
