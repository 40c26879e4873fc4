lessons-1 | 0,1,6,10,36,38 | 0:300 6:012 14:021
lessons-2 | 1,5,10,11,30,31,38 | 12:013 13/14:002 2:320 2/0:220
lessons-3 | 0,2,5,7,30,31,33 | 0/1:12 0/6:21 3:22 2/3:10
parlor-1 | 0,1,5,7,10,15,16,33,36,37,44,45 | 3:1200 14/21:0013 12/13:0210 1/7:3000 12/6:0120 15/9:0011
parlor-2 | 0,2,5,10,12,16,17,30,32,33,38,39,42 | 18/7:0021 9/8:2120 0/1:1200 19/18:0003 14/9:2120 0/6:2000
parlor-3 | 0,2,7,11,12,15,16,30,32,33,36,37,45 | 14:0131 0/7:2110 9/3:1200 19:0003 9/8:2100
parlor-4 | 0,1,2,6,7,11,12,15,16,17,30,37,39,42 | 6:4100 20:0014 15/7:0230 13/9:0230
parlor-5 | 0,2,7,12,15,16,17,30,31,37,39,42 | 1:2210 18:0014 1/0:1110 9/8:0120 9/15:0200 2/8:2000
parlor-6 | 0,5,7,11,12,16,17,31,32,36,42,43,45 | 0:2211 21/14:0023 9/3:1200 12/1:0211 9/15:1200 19/20:0032
parlor-7 | 2,6,11,16,30,31,32,36,39,42,44,45 | 1:3200 0:1111 21:0111 19/14:0002 8/1:2200 19:0022
parlor-8 | 1,5,7,11,16,31,36,39,42,43,44,45 | 9:0211 2/8:2211 19/13:0012 14/20:0021
parlor-9 | 0,2,7,10,12,15,16,31,33,37,45 | 13:2120 12/6:2120 21:0021 20/21:0003 2/8:2100 9/3:0200
parlor-10 | 0,2,5,10,11,15,16,30,31,33,38,45 | 12:0130 9:2100 6/0:1200 19/21:0003 0/7:2100 21/14:0011
parlor-11 | 7,11,15,16,17,30,31,32,33,37,42,45 | 18:0024 1/14:1110 1/19:1120 2/3:1200 6/7:1100 8/2:1200 2/8:1000
parlor-12 | 0,5,6,11,12,16,32,33,36,42,43,45 | 18:1311 20:0033 15/19:0031 0/2:2000 9/8:1100
parlor-13 | 0,2,5,10,16,30,31,33,38,39,42,44 | 15:2110 7/1:1200 19:0112 13/6:0021 1/6:2100
parlor-14 | 0,7,10,12,15,31,32,33,36,44,45 | 12/7:0120 0:2100 15/21:0021 9/3:1200 9/8:1100 15/14:0011 19/20:0002
parlor-15 | 0,5,10,11,16,17,30,31,32,33,38,39,42 | 18:1131 15/8:1110 20/15:0003 1/7:2100 7/0:1200
parlor-16 | 0,1,6,11,16,30,33,36,39,42,43 | 6/3:3111 13/19:0020 3:1110 20/7:0022 7:0200
parlor-17 | 0,2,5,7,11,12,16,31,33,36,42,43,45 | 1:2211 20:0033 12/0:1211 15/20:0032 3/9:2000 2/14:2200 21/15:0001
parlor-18 | 0,1,2,10,15,17,30,37,38,39,44,45 | 0:4100 15:0222 9/14:0112 7:0120 18/20:0002
parlor-19 | 0,2,7,12,15,17,30,32,33,36,37,43,44 | 18/12:0112 9/3:1200 12/7:2110 14/20:0020 2/8:2100 21:0022
parlor-20 | 0,1,5,7,10,12,15,32,42,43,44,45 | 1:3200 15/21:0021 6:0200 1/3:3200 15/14:0011 12/13:0012 12/18:0021
salon-1 | 1,3,5,6,10,13,17,18,20,23,30,33,34,38,39,40,42,43,49,50,52 | 14:13100 22:00033 9/3:12200 18/25:00220 26/28:00031 13/18:00212 10/15:22100 1/3:20000
salon-2 | 0,2,5,8,12,13,18,20,22,32,33,36,37,38,40,42,43,48,49,50,51 | 26:00032 3/9:22300 27/26:00021 24/13:02122 3/2:13300 13/6:01222 0/7:20000
salon-3 | 0,2,3,5,7,8,10,12,13,18,20,22,30,32,34,42,43,44,46,48,50,51 | 10/3:23000 1:22000 22/21:00322 13/19:00212 20/14:00232 26/21:00322 19/24:00220 10/9:32000 0/6:20000
salon-4 | 0,1,3,6,10,15,16,18,20,22,23,30,32,34,36,37,40,45,46,48,50 | 22:21220 28:00035 28/18:00023 0/1:23200 0/12:33100 3/21:21110
salon-5 | 2,5,6,8,10,11,13,15,16,20,21,22,23,30,32,33,34,42,44,46,52 | 24:00215 0/1:45000 20/19:00320 18/14:00230 9/10:34000
salon-6 | 0,2,3,5,7,11,15,16,17,21,22,31,36,38,39,40,46,48,51,52 | 0:22100 9:02300 16/15:01111 27/25:00043 26/19:00023 2:30000 13/9:01200 1/0:12100
salon-7 | 1,3,6,10,11,12,13,15,17,20,23,30,31,32,33,36,40,49,51,52 | 14:12500 22:00032 9:21000 24:00022 8/1:12000 27/28:00021 25/19:00002 2/8:21000
salon-8 | 1,3,5,8,10,11,13,15,16,17,18,21,22,31,32,36,38,39,40,48,52 | 22:00052 18/24:00051 4/9:20000 2/8:22300 12/6:22300 27/19:00003 9/16:02100 15/9:01200
salon-9 | 0,1,3,6,8,11,12,18,20,22,23,30,34,42,43,45,46,48,50 | 16:00430 28/21:00013 22/16:00330 2/3:31000 10:22000 24:00112 7/6:02000 9/4:02000
salon-10 | 0,1,3,5,18,20,22,23,33,34,36,37,38,39,40,42,43,44,45,46,48,49 | 20:01110 4/9:21220 19/25:02221 12/6:01222 16/4:12220 2/8:30000 26/21:00003
salon-11 | 1,3,6,8,11,13,15,16,17,18,21,22,23,30,31,32,34,36,39,48 | 24:00051 14:00200 4/3:12200 7/8:21000 28/24:00004 0/13:11100 4/15:22000 2/1:12000
salon-12 | 0,3,8,13,15,18,20,21,22,23,30,31,32,33,34,36,37,38,42,43,52 | 22:00025 9/3:12000 8/7:11100 7/13:22120 7/12:22120 28/22:00005 3/10:21000 16:00200
salon-13 | 0,2,5,6,7,10,11,13,15,18,22,30,33,34,40,45,48,49,50,52 | 28:11221 14/18:00300 25/24:00021 7/0:24000 20/25:00012 18/19:00011 8/2:34000
salon-14 | 0,2,3,5,8,10,15,16,20,23,30,31,32,38,39,40,45,46,48,50,51 | 4:31100 10:02222 20:00033 21/9:00112 19/24:00031 6/1:12000 0/6:21000 13/6:00200
salon-15 | 1,5,11,13,16,18,21,30,31,32,33,34,38,40,42,48,49,50,51,52 | 6/8:32000 10/14:11200 19/26:00021 20/19:00012 22/16:00022 18/6:00111 27/22:00011 1/0:23200 3/8:11000
salon-16 | 0,1,3,6,8,10,13,15,18,21,23,30,34,36,37,44,45,46,48,50 | 0:33200 14:00112 12/7:31200 16/15:00120 19/12:00021 21/22:00210 3/4:10000 4:22000 27/22:00002
salon-17 | 0,3,7,8,10,12,13,16,20,21,23,30,31,32,36,37,46,48,50,51,52 | 14:00322 18:00033 28/21:00312 13/6:21200 10/16:13000 12/7:21200 4/9:20000 25/26:00012
salon-18 | 1,5,6,10,16,18,20,22,30,32,33,34,39,42,44,46,48,49,51 | 24:00332 24/12:00132 15/14:11100 6/1:23000 26/15:00122 1/8:20000 10/3:11000
salon-19 | 0,3,13,15,18,20,21,23,30,31,32,33,34,36,37,39,40,42,43,44,50,51 | 26:00113 1/7:21220 15/4:12200 0/6:21220 9/16:22100 27/28:00021 2/7:11000 28/21:00002
salon-20 | 1,6,11,13,16,18,20,22,30,31,32,33,34,36,40,43,48,50,52 | 26:00222 21/20:00021 8/1:12000 16:11200 6/1:11100 2/8:21000 24/12:00012 14/13:00100 3:11000
hall-1 | 1,3,4,7,11,12,14,21,23,24,25,27,28,29,30,31,32,35,36,37,39,41,42,46,48,49,50,51,53,54 | 30:111112 4:312100 23:000230 7/8:223000 19:000220 32:000004 19/26:000110 9/7:223000
hall-2 | 2,3,5,8,12,15,16,18,19,20,23,24,27,28,29,30,32,34,35,37,38,39,41,42,47,50,51,54,55,56 | 22:111330 12:001314 27/28:111310 13/12:121000 15/8:322000 31/30:000021 14/9:322000 30/25:000011
hall-3 | 0,2,3,4,5,9,10,11,13,14,16,18,22,25,27,28,30,31,32,35,39,42,44,47,48,49,51,52,53,54,55,56,58,59 | 11:430000 35:013111 22/27:000223 13/19:003222 14/18:003222 7/0:120000 32/28:000223 1/7:210000 2/10:420000
hall-4 | 0,1,3,4,6,8,9,12,13,16,17,18,22,24,25,27,28,30,33,35,36,37,38,42,43,46,47,53,55,56,58 | 6:311100 34:001143 9/4:230000 17/32:001122 13/14:023400 30/19:000012 14/19:024300 31/24:000012 11/10:320000
hall-5 | 0,1,4,5,8,11,13,14,18,20,23,25,27,28,29,30,32,34,35,37,38,39,41,42,48,49,50,51,52,53,56,59 | 24:001220 32:000224 0/1:232000 4/9:223000 15/11:223000 27/28:000210 5/8:233000 14/8:322000 24/25:001110 22/21:000120 30:000002
hall-6 | 1,2,4,7,11,13,17,19,20,22,24,25,27,28,29,30,31,33,34,35,36,37,38,41,42,46,50,51,54,55 | 5:221000 33/26:000004 16/21:002200 26:000220 3/9:322000 20/27:000210 7/14:331000 6/24:111100 24/25:000012 31/30:000021 27/20:000120 11/4:111000 28:000020
hall-7 | 0,1,2,3,4,5,7,14,15,18,23,25,27,29,35,36,37,38,39,41,44,45,48,49,50,52,53,54,55,56,57,59 | 17:612000 12:022000 35:000112 30/31:000221 32/26:022322 22/21:022232 24/19:000122 6/7:011000
hall-8 | 0,2,3,5,8,11,14,16,17,20,21,22,24,25,26,27,29,32,34,35,36,38,39,41,42,43,45,52,53,54,57 | 24/31:000043 7:021100 11/23:112000 10/9:323300 29/16:000220 33/25:000034 14/20:333200 23/28:000110 34/33:000002 1:200000
hall-9 | 1,2,3,4,6,7,8,9,11,13,14,16,18,22,24,25,27,28,29,30,31,35,36,42,43,47,48,51,52,55,56,59 | 24:111110 5/3:450000 19/18:002200 35/34:000243 34/29:000234 3/9:540000 23/29:003100 25/32:000012 20/13:000200
hall-10 | 2,3,4,7,8,9,11,13,14,16,19,22,23,25,27,28,29,30,31,32,35,36,42,43,44,45,48,52,53,54,55,56,59 | 18:111122 5/4:340000 26/27:000234 16:003100 23/32:000243 8/11:430000 19/20:002100 20/13:001200 7:110000 18/25:111112
hall-11 | 1,2,4,6,7,10,11,13,15,17,20,22,23,25,26,27,28,29,30,31,34,35,36,41,45,46,47,50,52,54,59 | 6:113000 7:330000 11:221100 25:000036 30/25:000026 16/15:001330 26/27:002320 8/7:020000 5/10:211100 19/20:000200
hall-12 | 0,1,2,3,4,5,6,7,8,9,10,11,13,15,18,23,24,26,28,29,30,35,44,45,46,47,48,49,50,55,57,59 | 26:003110 27/34:000032 25/32:000221 17/16:001100 5/4:560000 7/2:560000 35/29:000023 21/22:002100 25/24:000212 16/15:001200
hall-13 | 0,2,3,4,5,9,12,17,21,22,24,25,26,28,29,30,32,37,38,40,41,42,43,45,46,47,48,49,52,53,54 | 1:221130 5:412200 31:001113 29/22:022120 4/21:412000 13/6:011130 23/11:012220 10/28:022210 33/28:000003
hall-14 | 1,3,4,5,9,10,16,18,25,26,31,32,33,36,38,39,41,43,44,46,47,48,51,53,54,56,57,58,59 | 9:311000 17:021111 27:001211 32:000123 2/8:223200 1/20:233100 34:000011
hall-15 | 0,1,3,4,5,6,8,11,14,18,19,20,24,26,28,29,33,35,36,38,40,41,42,43,45,48,49,50,53,56,57 | 21:001320 32/21:000112 6/7:023220 5/10:322000 3/17:331000 33:000013 1/7:300000 8/25:033210 21/28:001310
hall-16 | 1,2,3,8,10,11,12,14,15,19,21,23,25,26,28,29,30,31,35,36,40,41,45,48,49,52,56,57,59 | 6:114100 3:410000 16:132000 33:000233 30/24:000223 19/26:000220 18:000233 27/35:000222
hall-17 | 0,1,2,3,5,6,7,8,11,14,16,19,21,23,25,27,28,29,30,34,35,41,42,43,44,45,46,48,51,54,55,59 | 5:112200 12:001132 33:000014 0/1:450000 3/8:540000 27/26:001120 11/23:112100 13/14:001200 13/19:002100
hall-18 | 1,2,3,4,6,7,8,9,10,12,13,14,17,18,19,24,25,28,30,31,35,36,43,44,47,48,49,55,56,57,58,59 | 0:112112 7/9:540000 23/15:003400 28/29:000022 2/3:450000 15/21:004300 35/27:000023 32/33:000011 24/12:000110
hall-19 | 0,1,3,4,5,7,8,9,12,13,14,18,21,22,26,27,29,32,36,41,42,43,44,48,52,53,54,55,57,58,59 | 20:344100 30:021111 29:000322 28/29:000212 25/27:000023 5/11:300000 33/32:000032 13/14:001100
hall-20 | 0,1,2,3,5,6,7,8,10,11,12,13,15,16,17,18,21,23,25,28,29,30,34,35,41,42,46,47,53,55,57 | 11:111110 35:000023 9/8:540000 16/15:004500 30/26:000012 12/20:005400 25:000022 7/3:450000 34/27:000003
