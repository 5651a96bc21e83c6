Northvale Transit: Jahresbericht

1. Das Jahr im Überblick

Unsere Straßenbahnen und Busse beförderten 284 Millionen Fahrgäste, mehr als in jedem Jahr zuvor. Am stärksten war der Zuwachs an den Wochenenden. Die Pendler kehren langsamer zurück, da viele Büros ihre Beschäftigten weiterhin zu Hause arbeiten lassen.

Die Pünktlichkeit hat sich auf allen Linien bis auf eine verbessert. Die Ausnahme war die Flughafenstrecke, auf der Bauarbeiten den ganzen Sommer über zu Verspätungen führten. Die Beschwerden gingen dennoch um 12,5 % zurück.

2. Finanzen

Die Fahrgeldeinnahmen stiegen auf 612.450.000 Euro. Die Kosten stiegen schneller, vor allem wegen des Strompreises. Die Stadt glich den Fehlbetrag aus, wie sie es seit 2021 tut.

Unser Darlehen bei der Meridian Bank haben wir zu besseren Bedingungen verlängert. Die gesparten Zinsen fließen in die Instandhaltung. Eine Dividende wurde nicht gezahlt.

Der Aufsichtsrat hat eine Fahrpreiserhöhung um 3,2 % genehmigt. Kinder und Rentner sind davon nicht betroffen. Ein günstigerer Fahrschein für Kurzstrecken wird geprüft. Mit einer Entscheidung ist aber nicht vor dem Frühjahr zu rechnen.

3. Das Netz

Die Verlängerung nach Eastfield wurde im September mit vier Monaten Verspätung eröffnet. Sie hat 9 Haltestellen und ist 6,4 Kilometer lang. Die Fahrgastzahlen liegen dort bereits über der Prognose.

Die Arbeiten am Hafentunnel mussten eingestellt werden, als Wasser in den nördlichen Schacht eindrang. Verletzt wurde niemand. Ein unabhängiger Ingenieur prüft nun, ob der Baugrund vor Beginn der Grabungen ordnungsgemäß untersucht wurde.

Wir haben 45 Elektrobusse bestellt. Die ältesten Dieselfahrzeuge werden verkauft oder verschrottet, sobald die neuen eintreffen. Zum Laden braucht der Betriebshof einen stärkeren Anschluss.

4. Unsere Belegschaft

Zum Jahresende beschäftigten wir 5.870 Menschen. Fahrer sind nach wie vor schwer zu finden. Wir haben deshalb die Ausbildung verkürzt und zahlen nun vom ersten Tag an den vollen Lohn.

Übergriffe auf das Personal bereiten uns zunehmend Sorge. Die Kontrolleure haben Kameras erhalten und arbeiten nach Einbruch der Dunkelheit nicht mehr allein. Die Gewerkschaften begrüßten beide Maßnahmen.

5. Ausblick

Helena Brandt übernimmt im April den Vorsitz der Geschäftsführung. Ihre erste Aufgabe wird es sein, einen neuen Vertrag mit der Stadt auszuhandeln. Wir erwarten im nächsten Jahr einen kleinen Verlust und bis 2030 einen ausgeglichenen Haushalt.
