060101Casablanca Maârif               الدار البيضاء المعاريف  150362A050000010121001
060102Casablanca Boulevard Mohammed V شارع محمد الخامس        020959A050000010221002
060103Casablanca Boulevard Mohammed VIشارع محمد السادس        110604A0500000103     
060104Aïn Sebaâ                       عين السبع               290288A0500000104     
060110El Jadida Cité Portugaise       الجديدة الحي البرتغالي  070795A0500000110     
040201Rabat Agdal                     الرباط أكدال            011071A050000020131001
040202Salé Bab Lamrissa               سلا باب المريسة         180683A0500000202     
040203Kénitra Gare                    القنيطرة المحطة         310499A0500000203     
040417Témara Centre                   تمارة المركز            231101A0500000417     
030301Fès Médina                      فاس المدينة             050166A050000030151001
030302Fès Route d'Imouzzer Résidences فاس طريق إيموزار        140214A0500000302     
030303Meknès Hamria                   مَكْنَاسُ حَمْرِيَّة    300677A0500000303     
030304Ifrane                          إفران                   000000F               
070401Marrakech Guéliz                مراكش كليز              120969A050000040172001
07 417Essaouira Port                  الصويرة الميناء         080892A0500000418     
070402  Safi Plateau                  آسفي                    190580T0500000402     
010501Tanger Zone Franche Aéroport    طنجة المنطقة الحرة      270300A0500000501     
010502Tétouan Ensanche                تطوان                   041186A0500000502     
010503                                شفشاون                  160710A0500000503     
020601Oujda Bab Sidi Abdelouahab      وجدة باب سيدي عبد الوهاب210174A0500000601     
020602Nador Corniche                  الناظور                 090998F               
050701Béni Mellal                     بني ملال                130385A0500000701     
080801Ouarzazate                      ورزازات                 251207T0500000801     
090901Agadir ⴰⴳⴰⴷⵉⵔ Talborjt          أكادير تالبرجت          290264A0500000901     
990001Agence en ligne                                         010121A0500000001     
090902Tiznit
