Northvale Transit : rapport annuel

1. L'année en bref

Nos tramways et nos bus ont transporté 284 millions de voyageurs, un chiffre jamais atteint. C'est le week-end que la hausse a été la plus forte. Les actifs reviennent plus lentement, car de nombreuses entreprises autorisent encore le télétravail.

La ponctualité s'est améliorée sur toutes les lignes sauf une. Il s'agit de la desserte de l'aéroport, où des travaux ont provoqué des retards tout au long de l'été. Les réclamations ont néanmoins baissé de 12,5 %.

2. Finances

Les recettes de billetterie ont atteint 612 450 000 euros. Les coûts ont augmenté plus vite, surtout en raison du prix de l'électricité. La ville a comblé le déficit, comme elle le fait depuis 2021.

Nous avons renouvelé notre emprunt auprès de la Meridian Bank à de meilleures conditions. Les intérêts économisés seront consacrés à l'entretien. Aucun dividende n'a été versé.

Le conseil a approuvé une hausse des tarifs de 3,2 %. Les enfants et les retraités ne seront pas concernés. Un billet moins cher pour les courts trajets est à l'étude, mais aucune décision n'est attendue avant le printemps.

3. Le réseau

Le prolongement vers Eastfield a ouvert en septembre, avec quatre mois de retard. Il compte 9 arrêts sur 6,4 kilomètres. La fréquentation y dépasse déjà les prévisions.

Le chantier du tunnel du port a dû être interrompu lorsque de l'eau a envahi le puits nord. Personne n'a été blessé. Un ingénieur indépendant vérifie actuellement si le sol avait été correctement sondé avant le début du creusement.

Nous avons commandé 45 bus électriques. Les véhicules diesel les plus anciens seront vendus ou mis à la casse à mesure que les nouveaux arriveront. Leur recharge exigera un raccordement plus puissant au dépôt.

4. Notre personnel

À la fin de l'année, nous employions 5 870 personnes. Les conducteurs restant difficiles à recruter, nous avons raccourci la formation et versons désormais aux stagiaires un salaire complet dès le premier jour.

Les agressions contre le personnel sont de plus en plus préoccupantes. Les contrôleurs ont été équipés de caméras et ne travaillent plus seuls après la tombée de la nuit. Les syndicats ont salué ces deux mesures.

5. Perspectives

Helena Brandt prendra la direction générale en avril. Sa première tâche sera de conclure un nouveau contrat avec la ville. Nous prévoyons une légère perte l'an prochain et un budget à l'équilibre d'ici 2030.
