Das Maravel-Hochwasser: Untersuchungsbericht

1. Zusammenfassung

Zwischen dem 14. und dem 19. März 2026 überflutete der Maravel 23 Städte und Dörfer. An der Brücke von Torvik erreichte das Wasser 7,85 Meter. Das war der höchste Stand seit Beginn der Messungen 1911. Rund 12.400 Menschen verließen ihre Häuser, die meisten konnten binnen eines Monats zurückkehren. Niemand kam ums Leben, was der Ausschuss allerdings eher dem Glück als der Planung zuschreibt.

Der Schaden wird auf 1,25 Milliarden Euro geschätzt, wovon nur 38,5 % versichert waren.

2. Der Hergang

2.1 Das Wetter

Der Winter war ungewöhnlich nass gewesen. Als der Sturm kam, konnte der Boden kein Wasser mehr aufnehmen. Dann schmolz der Schnee auf dem Halden-Plateau in weniger als zwei Tagen. Die Station in Brenna maß 221,6 mm Regen in 48 Stunden. Über Nacht stieg die Temperatur von −4,5 auf 11 Grad.

2.2 Die Warnungen

Die erste Warnung gab die Diensthabende Ingrid Okafor um 4.20 Uhr heraus. Sie erreichte den Bürgermeister von Lindau nicht, dessen Telefonnummer sich geändert hatte. Viele Einwohner erfuhren erst durch ihre Nachbarn von der Gefahr.

Eine zweite Warnung folgte am Mittag. Da war die Straße nach Selby bereits gesperrt.

2.3 Die Schutzbauten

Der Deich bei Torvik, der zuletzt 2019 geprüft worden war, brach an drei Stellen. Dr. Amaral hatte Reparaturen für 860.000 Euro empfohlen. Die Pumpen in Selby arbeiteten wie vorgesehen und förderten 1.750 Kubikmeter Wasser pro Minute.

3. Der Einsatz

Freiwillige füllten 96 000 Sandsäcke. Das Krankenhaus in Lindau wurde in 5,5 Stunden geräumt, ohne dass ein Patient zu Schaden kam. Schulen dienten als Notunterkünfte. Dort fehlte es an Betten, Decken und Trinkwasser.

Der Ausschuss dankt den Bootsbesatzungen aus Brenna. Sie arbeiteten drei Nächte lang ohne Ablösung. Mehrere von ihnen verloren in dieser Zeit ihr eigenes Zuhause.

4. Empfehlungen

a) Der Deich sollte auf ganzer Länge um 1,20 Meter erhöht werden.

b) Jede Sirene sollte einmal im Monat getestet werden. Die Ergebnisse sind zu veröffentlichen.

c) Für den Fluss sollte eine einzige Behörde zuständig sein, wie in Abschnitt 2.3 vorgeschlagen.

Diese Maßnahmen würden über zehn Jahre 47,5 Mio. Euro kosten. Der Ausschuss wird die Fortschritte 2028 überprüfen.
