Talossa kylässäkö, kotissako äidissä
tullut käynyt syönyt ῳlῳ evlerde
TALOssa KYLÄssä KOTissa
