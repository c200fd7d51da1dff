Üsküdar'a gider iken aldı da bir yağmur,
Kâtibimin setresi uzun, eteği çamur.
Kâtip uykudan uyanmış, gözleri mahmur.
Kâtip benim, ben kâtibin, el ne karışır?
Kâtibime kolalı da gömlek ne güzel yaraşır.
