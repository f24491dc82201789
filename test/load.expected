connect-four
  trained on 500000 games of 8937643 plies
  searched 50008375 positions, for 54730611 and 1152844411474
  fresh scores add up to 19369568942
  spreads are [14287, 15105, 8069, 8259, 2643, 8959, 7130, 6888, 7409, 1987, 13960, 14473, 8826, 10178, 18586, 21994, 8897, 10728, 11649, 15890, 26155, 2784, 11510, 23409, 5698, 13706, 8670, 11287, 6875, 8612, 9698, 3595, 4147, 348]
  without group 33, it saves as 372195 bytes with checksum 4256479364, and scores 55862
othello
  trained on 50000 games of 3045011 plies
  searched 50012979 positions, for 29947438 and 77256340710
  fresh scores add up to 5221358495
  spreads are [5452, 2887, 3650, 6221, 3983, 4891, 3097, 7922, 7574, 16711, 12432, 2027]
  without group 11, it saves as 335185 bytes with checksum 2860426215, and scores 13139
2048
  trained on 13318 games of 10000408 plies
  searched 50008420 positions, for -102376870 and -521740111305
  fresh scores add up to -6406537685
  spreads are [1630, 1102, 1300, 721]
  without group 3, it saves as 100663478 bytes with checksum 2041951719, and scores -2596
