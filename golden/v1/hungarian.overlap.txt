hathoz kerthez falban emberben
HAThoz kerthez
