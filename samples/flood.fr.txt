La crue de la Maravel : rapport d'enquête

1. Résumé

Entre le 14 et le 19 mars 2026, la Maravel a inondé 23 villes et villages. L'eau a atteint 7,85 mètres au pont de Torvik, son plus haut niveau depuis le début des relevés en 1911. Environ 12 400 personnes ont quitté leur domicile. La plupart ont pu rentrer en moins d'un mois. Il n'y a eu aucun mort. La commission y voit toutefois l'effet de la chance plutôt que de la préparation.

Les dégâts sont estimés à 1,25 milliard d'euros, dont 38,5 % seulement étaient assurés.

2. Les faits

2.1 La météo

L'hiver avait été exceptionnellement humide et le sol était saturé à l'arrivée de la tempête. La neige du plateau de Halden a ensuite fondu en moins de deux jours. La station de Brenna a mesuré 212,6 mm de pluie en 48 heures, et la température est passée dans la nuit de -4,5 à 11 degrés.

2.2 Les alertes

La première alerte a été lancée à 4 h 20 par l'agente de permanence, Ingrid Okafor. Elle n'est pas parvenue au maire de Lindau, dont le numéro de téléphone avait changé. Les sirènes de la ville basse étaient débranchées pour réparation depuis novembre, sans que personne en ait averti les pompiers. De nombreux habitants ont d'abord été prévenus du danger par leurs voisins.

Une seconde alerte a suivi à midi, alors que la route de Selby était déjà fermée.

2.3 Les ouvrages

La digue de Torvik a cédé en trois endroits. Sa dernière inspection remontait à 2019. Le Dr Amaral, qui avait dirigé cette inspection, avait recommandé des réparations d'un coût de 860 000 euros, mais les travaux ont été reportés deux fois, faute d'accord entre les deux districts sur leur financement. Les pompes de Selby ont fonctionné comme prévu et évacué 1,750 mètres cubes d'eau par minute.

3. Les secours

Des bénévoles ont rempli 96 000 sacs de sable. L'hôpital de Lindau a été évacué en 5,5 heures, sans dommage pour aucun patient. Les écoles ont servi d'abris. Elles manquaient de lits, de couvertures et d'eau potable.

4. Recommandations

a) La digue devrait être rehaussée de 1,2 mètre sur toute sa longueur.

b) Chaque sirène devrait être testée une fois par mois, et les résultats publiés.

c) Une autorité unique devrait être responsable du fleuve, comme le propose la section 2.3.

Ces mesures coûteraient 47,5 millions d'euros sur dix ans. La commission fera le point en 2028.

Note du traducteur : en cas de divergence, seule la version anglaise du présent document fait foi.
