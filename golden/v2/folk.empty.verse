ÿÈx*ó