Der Zustand der Bergwälder

Vorwort

Diese Erhebung erfasst erstmals sowohl private als auch öffentliche Flächen. Ohne die Eigentümer, die uns ihre Tore geöffnet haben, wäre sie nicht möglich gewesen. Ihnen allen gilt unser Dank.

Die Bäume

Wald bedeckt heute 31,4 % der Region. Dieser Anteil hat sich seit einer Generation kaum verändert, doch die Zahl verdeckt vieles. An den unteren Hängen gehen alte Bestände verloren, während sich weiter oben Gebüsch auf aufgegebenen Weiden ausbreitet.

Die Fichte ist nach wie vor der häufigste Baum. Sie leidet stark unter trockenen Sommern. Geschwächte Bäume sind eine leichte Beute für den Borkenkäfer. Etwa 18.200 Hektar mussten vorzeitig gefällt werden. Die Preise brachen daraufhin ein.

Buche und Eiche ist es besser ergangen. Ihre Wurzeln reichen tiefer. Dennoch fanden unsere Gutachter auf 27 der Probeflächen lichte Kronen, vor allem an Südhängen.

Die Tierwelt

Rehe und Hirsche sind so zahlreich wie seit 1950 nicht mehr. Sie fressen die jungen Triebe, sodass außerhalb der Zäune kaum etwas wächst. Die Jäger bestreiten unsere Zählungen.

Der Luchs ist in das Tal der Karsen zurückgekehrt. Im vergangenen Winter wurde dort ein Weibchen mit zwei Jungen fotografiert. Landwirte, die Schafe verlieren, können 240 Euro je Tier beantragen, was bisher aber nur selten nötig war.

Waldbrände

Es gab 63 Brände, und fast alle wurden von Menschen verursacht. Der größte dauerte eine Woche. Die Löschtrupps konnten ihn zunächst nicht erreichen, weil man die alten Forstwege hatte verfallen lassen.

Ein Netz von Kameras überwacht jetzt die trockensten Höhenzüge. Zweimal schlug es Alarm, bevor jemand angerufen hatte. Wir empfehlen, es auszubauen.

Was zu tun ist

Bei Pflanzungen sollten Mischbestände den Vorzug vor Reinbeständen erhalten. Zuschüsse sollten davon abhängen, wie viele Setzlinge überleben, und nicht davon, wie viele gepflanzt werden. Kleine Waldbesitzer brauchen eher Rat als Geld.

Das gesamte Programm würde jährlich 8,5 Millionen Euro kosten. Nichtstun wäre teurer. Die nächste Erhebung ist für 2032 geplant.
