Yalancı dünyaya konup göçenler
Ne söylerler ne bir haber verirler
Üzerinde türlü otlar bitenler
Ne söylerler ne bir haber verirler

Kiminin başında biter ağaçlar
Kiminin başında sararır otlar
Kimi masum kimi güzel yiğitler
Ne söylerler ne bir haber verirler

Toprağa gark olmuş nazik tenleri
Söylemeden kalmış tatlı dilleri
Gelin duadan unutman bunları
Ne söylerler ne bir haber verirler
