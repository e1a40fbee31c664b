tray,serial,power,thickness,index,wedge,wedge_angle
front,F01,0.04,7.0,-0.00009,0.25,34
front,F02,1.25,2.4,-0.00015,2.06,30
front,F03,0.22,18.3,-0.00002,0.42,54
front,F04,-0.18,35.8,0.00028,0.16,133
front,F05,0.20,-9.3,-0.00010,0.91,190
front,F06,1.17,10.6,-0.00011,0.73,91
front,F07,0.01,12.2,0.00035,0.44,280
front,F08,0.06,-1.5,-0.00008,1.06,159
front,F09,0.69,-14.6,-0.00023,0.49,220
front,F10,-0.70,3.3,-0.00002,1.25,41
front,F11,1.34,6.0,-0.00005,0.85,241
front,F12,-0.17,-8.0,-0.00003,0.23,103
gap1,A01,,-4.3,,,
gap1,A02,,-4.9,,,
gap1,A03,,2.6,,,
gap1,A04,,5.9,,,
gap1,A05,,-7.2,,,
gap1,A06,,-4.5,,,
gap1,A07,,1.7,,,
gap1,A08,,5.0,,,
gap1,A09,,5.0,,,
gap1,A10,,-8.0,,,
gap1,A11,,-1.4,,,
gap1,A12,,7.8,,,
gap1,A13,,2.0,,,
gap1,A14,,-2.3,,,
middle,M01,0.76,-5.0,0.00019,0.11,42
middle,M02,1.97,-22.7,-0.00005,1.77,9
middle,M03,-0.39,11.9,0.00017,0.83,317
middle,M04,-0.17,-5.5,-0.00031,1.00,149
middle,M05,0.64,11.1,0.00017,0.15,4
middle,M06,-0.72,12.5,-0.00024,0.95,148
middle,M07,-0.97,-7.0,0.00012,1.50,58
middle,M08,0.31,1.8,0.00015,0.92,76
middle,M09,-0.99,-11.7,-0.00015,0.31,18
middle,M10,0.88,12.8,0.00003,0.71,102
middle,M11,-0.74,1.6,-0.00005,0.10,215
middle,M12,-1.35,7.5,-0.00013,0.21,96
gap2,B01,,4.5,,,
gap2,B02,,0.9,,,
gap2,B03,,0.2,,,
gap2,B04,,4.1,,,
gap2,B05,,1.4,,,
gap2,B06,,12.0,,,
gap2,B07,,1.2,,,
gap2,B08,,1.5,,,
gap2,B09,,7.0,,,
gap2,B10,,-3.4,,,
gap2,B11,,6.1,,,
gap2,B12,,-0.4,,,
gap2,B13,,7.1,,,
gap2,B14,,-5.1,,,
rear,R01,0.42,-24.0,-0.00009,0.01,107
rear,R02,1.18,-8.3,0.00011,0.14,151
rear,R03,-0.99,-22.4,-0.00023,1.00,270
rear,R04,0.39,26.3,0.00006,0.60,200
rear,R05,0.38,-1.6,0.00050,0.32,342
rear,R06,0.36,14.0,-0.00025,0.82,137
rear,R07,-0.18,-4.6,0.00014,0.86,291
rear,R08,-1.00,2.7,-0.00028,0.80,108
rear,R09,0.14,-1.1,0.00007,0.24,195
rear,R10,0.91,-13.2,0.00010,0.32,343
rear,R11,-1.44,-17.4,-0.00032,0.47,269
rear,R12,-0.38,2.3,-0.00003,0.32,287
rear,R13,0.90,-15.4,0.00012,0.51,267
shim,S01,,10.2,,,
shim,S02,,19.9,,,
shim,S03,,29.9,,,
