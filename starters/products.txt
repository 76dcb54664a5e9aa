CCHQ01  Compte chèque particulier         CC504                 19850102
CCHQ02  Compte chèque jeunes              CC504                 20040915
CCMRE   Compte Marocains du monde         CC504                 19900701
CCEUR   Compte en devises euro            CC978                 20020102
CCFRF   Compte en devises franc           CC250                 19880301
EPARGN01Épargne sur carnet                EP5040248000004000000019790101
EPARGN02Épargne logement                  EP5040298750004000000020110601
EPEDU   Plan épargne éducation            EP5040300000003000000020120229
DAT06   Dépôt à terme 6 mois              DT504027500           19950403
DAT12   Dépôt à terme 12 mois             DT504031250           19950403
CRIMF   Crédit immobilier résidence fixe  CR5040450000050000000020030110
CRIMV   Crédit immobilier résidence réviséCR5040420000050000000020030110
CRAUTO  Crédit automobile                 CR5040690000006000000020070230
CRINV   Crédit d'investissement           CR5040525002500000000019980615
MRBH01  Mourabaha immobilière             PA504      0030000000020170726
CBCLAS  Carte classique                   CB504      0000050000019940511
cbgold  Carte or                          CB504      0000300000020010901
CBGOLD  Carte or internationale           CB840N/A   0000050000020090320
