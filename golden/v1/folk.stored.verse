�РозаϦr.