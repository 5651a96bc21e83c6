Abreast verdicts, checksum b1b4ea4f
{"verdicts":[{"subject":{"language":"de","original":"The station at Brenna measured 212.6 mm of rain in 48 hours.","translation":"Die Station in Brenna maß 221,6 mm Regen in 48 Stunden.","occurrence":{"number":0,"count":1},"start":{"text":"The station at Brenna measured212.6mm of rain in48hours.","occurrence":{"number":0,"count":1},"before":"The winter had been unusually wet,and the ground could hold no more water when the storm arrived;the snow on the Halden plateau then melted in less than two days.","after":"Overnight the temperature rose from-4.5to11degrees."}},"judgment":{"fine":["figures 2126e-1 / 2216e-1"]},"stands_alone":false},{"subject":{"language":"de","original":"The sirens in the lower town had been disconnected for repairs since November, and nobody had told the fire service.","translation":"","occurrence":{"number":0,"count":1},"start":{"text":"The sirens in the lower town had been disconnected for repairs since November,and nobody had told the fire service.","occurrence":{"number":0,"count":1},"before":"It did not reach the mayor of Lindau,whose telephone number had changed.","after":"Many residents first learned of the danger from their neighbours."}},"judgment":{"fine":["omitted"]},"stands_alone":false},{"subject":{"language":"de","original":"Dr. Amaral, who led that inspection, had recommended repairs costing 860,000 euros, but the work was postponed twice because the two districts could not agree on who should pay for it.","translation":"Dr. Amaral hatte Reparaturen für 860.000 Euro empfohlen.","occurrence":{"number":0,"count":1},"start":{"text":"Dr.Amaral,who led that inspection,had recommended repairs costing860,000euros,but the work was postponed twice because the two districts could not agree on who should pay for it.","occurrence":{"number":0,"count":1},"before":"It had last been inspected in2019.","after":"The pumps at Selby worked as intended and moved1,750cubic metres of water a minute."}},"judgment":{"fine":["weak lengths_differ"]},"stands_alone":false},{"subject":{"language":"fr","original":"The pumps at Selby worked as intended and moved 1,750 cubic metres of water a minute.","translation":"Les pompes de Selby ont fonctionné comme prévu et évacué 1,750 mètres cubes d'eau par minute.","occurrence":{"number":0,"count":1},"start":{"text":"The pumps at Selby worked as intended and moved1,750cubic metres of water a minute.","occurrence":{"number":0,"count":1},"before":"Dr.Amaral,who led that inspection,had recommended repairs costing860,000euros,but the work was postponed twice because the two districts could not agree on who should pay for it.","after":"3.The response"}},"judgment":{"fine":["figures 175e1 / 175e-2"]},"stands_alone":false},{"subject":{"language":"fr","original":"The inquiry wishes to thank the boat crews of Brenna. They worked for three nights without relief. Several of them lost their own homes in that time.","translation":"","occurrence":{"number":0,"count":1},"start":{"text":"The inquiry wishes to thank the boat crews of Brenna.","occurrence":{"number":0,"count":1},"before":"They were short of beds,blankets and drinking water.","after":"They worked for three nights without relief."}},"judgment":{"fine":["omitted"]},"stands_alone":false},{"subject":{"language":"de","original":"(b) Every siren should be tested once a month, and the results published.","translation":"b) Jede Sirene sollte einmal im Monat getestet werden. Die Ergebnisse sind zu veröffentlichen.","occurrence":{"number":0,"count":1},"start":{"text":"(b)Every siren should be tested once a month,and the results published.","occurrence":{"number":0,"count":1},"before":"(a)The dyke should be raised by1.2metres along its whole length.","after":"(c)A single authority should be responsible for the river,as proposed in section2.3."}},"judgment":{"fine":["weak loose_sentence"]},"stands_alone":false},{"subject":{"language":"fr","original":"","translation":"Note du traducteur : en cas de divergence, seule la version anglaise du présent document fait foi.","occurrence":{"number":0,"count":1}},"judgment":{"fine":["added"]},"stands_alone":false}]}
