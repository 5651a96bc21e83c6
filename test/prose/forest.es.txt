El estado de los bosques de montaña

Prólogo

Este estudio es el primero que abarca tanto terrenos privados como públicos. No habría sido posible sin los propietarios que nos abrieron sus puertas. A todos ellos les damos las gracias.

Los árboles

El bosque cubre hoy el 31,4 % de la región. Esa proporción apenas ha cambiado en una generación, pero la cifra oculta muchas cosas. En las laderas bajas se pierden masas antiguas, mientras que más arriba el matorral invade los pastos abandonados.

El abeto rojo sigue siendo el árbol más común. Sufre mucho en los veranos secos, y los ejemplares debilitados son presa fácil del escarabajo de la corteza. Hubo que talar antes de tiempo unas 18.200 hectáreas. Como consecuencia, los precios se hundieron.

Al haya y al roble les ha ido mejor, pues sus raíces son más profundas. Aun así, nuestros técnicos hallaron copas ralas en 27 de las parcelas, sobre todo en las laderas orientadas al sur.

La fauna

Los ciervos son más numerosos que en ningún otro momento desde 1950. Se comen los brotes jóvenes, de modo que apenas crece nada fuera de los cercados. Los cazadores discuten nuestros recuentos.

El lince ha vuelto al valle del Karsen. El invierno pasado se fotografió allí a una hembra con dos crías. Los ganaderos que pierdan ovejas pueden reclamar 240 euros por animal, aunque pocos han tenido que hacerlo.

Los incendios

Hubo 63 incendios, casi todos provocados por el ser humano. El mayor ardió durante una semana. Al principio las brigadas no pudieron llegar hasta él porque se habían dejado deteriorar las viejas pistas forestales.

Una red de cámaras vigila ahora las crestas más secas. En dos ocasiones dio la alarma antes de que nadie llamara. Recomendamos ampliarla.

Qué hay que hacer

Las plantaciones deberían preferir las masas mixtas a las de una sola especie. Las ayudas tendrían que depender de cuántos plantones sobreviven y no de cuántos se plantan. Los pequeños propietarios necesitan más consejo que dinero.

El programa completo costaría 8,5 millones de euros al año. No hacer nada costaría más. El próximo estudio está previsto para 2032.
