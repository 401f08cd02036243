
3804050664 12029 34 2 4687
