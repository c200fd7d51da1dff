# The vowel classes of Turkish. Each line says which vowel a class takes after which vowels.

# Two-way harmony, as in -lar and -ler.
A: a after a ı o u â û
A: e after e i ö ü î

# Four-way harmony, as in -ım, -im, -um and -üm.
I: ı after a ı â
I: i after e i î
I: u after o u û
I: ü after ö ü
