Dağlar ile taşlar ile
Çağırayım Mevlâm seni
Seherlerde kuşlar ile
Çağırayım Mevlâm seni

Sular dibinde mâhiyle
Sahralarda âhû ile
Abdal olup yâhû ile
Çağırayım Mevlâm seni
