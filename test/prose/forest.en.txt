The State of the Upland Forests

Foreword

This survey is the first to cover private as well as public land. It could not have been made without the owners who opened their gates to us. We are grateful to them all.

The trees

Woodland now covers 31.4% of the region. That share has hardly changed in a generation, but the figure hides a great deal. Old stands are being lost on the lower slopes while scrub spreads over abandoned pasture higher up.

Spruce is still the commonest tree. It suffers badly in dry summers, and weakened trees are easy prey for the bark beetle. About 18,200 hectares had to be felled early. Prices collapsed as a result.

Beech and oak have fared better. Their roots reach deeper. Even so, our surveyors found thinning crowns on 27 of the plots, chiefly on slopes that face south.

Wildlife

Deer are more numerous than at any time since 1950. They eat young shoots, so that little grows outside the fences. Hunters dispute our counts.

The lynx has returned to the Karsen valley. A female with two cubs was photographed there last winter. Farmers who lose sheep can claim 240 euros for each animal, though few have needed to.

Fire

There were 63 fires, and nearly all were started by people. The largest burned for a week. Crews could not reach it at first because the old logging roads had been allowed to decay.

A network of cameras now watches the driest ridges. It raised the alarm twice before anyone had telephoned. We recommend extending it.

What should be done

Planting should favour mixed stands over single species. Grants ought to depend on how many saplings survive and not on how many are put in the ground. Small owners need advice more than money.

The whole programme would cost 8.5 million euros a year. Doing nothing would cost more. The next survey is planned for 2032.
