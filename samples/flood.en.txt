The Maravel Flood: Report of the Inquiry

1. Summary

Between 14 and 19 March 2026 the river Maravel flooded 23 towns and villages. The water reached 7.85 metres at Torvik bridge, the highest level since records began in 1911. About 12,400 people left their homes. Most were able to return within a month. Nobody was killed, although the inquiry regards this as a matter of luck rather than of planning.

The damage is estimated at 1.25 billion euros, of which only 38.5% was insured.

2. What happened

2.1 The weather

The winter had been unusually wet, and the ground could hold no more water when the storm arrived; the snow on the Halden plateau then melted in less than two days. The station at Brenna measured 212.6 mm of rain in 48 hours. Overnight the temperature rose from -4.5 to 11 degrees.

2.2 The warnings

The first warning was issued at 04:20 by the duty officer, Ingrid Okafor. It did not reach the mayor of Lindau, whose telephone number had changed. The sirens in the lower town had been disconnected for repairs since November, and nobody had told the fire service. Many residents first learned of the danger from their neighbours.

A second warning followed at noon. By then the road to Selby was already closed.

2.3 The defences

The dyke at Torvik failed in three places. It had last been inspected in 2019. Dr. Amaral, who led that inspection, had recommended repairs costing 860,000 euros, but the work was postponed twice because the two districts could not agree on who should pay for it. The pumps at Selby worked as intended and moved 1,750 cubic metres of water a minute.

3. The response

Volunteers filled 96,000 sandbags. The hospital in Lindau was evacuated in 5.5 hours, without harm to any patient. Schools served as shelters. They were short of beds, blankets and drinking water.

The inquiry wishes to thank the boat crews of Brenna. They worked for three nights without relief. Several of them lost their own homes in that time.

4. Recommendations

(a) The dyke should be raised by 1.2 metres along its whole length.

(b) Every siren should be tested once a month, and the results published.

(c) A single authority should be responsible for the river, as proposed in section 2.3.

These measures would cost 47.5 million euros over ten years. The inquiry will review progress in 2028.
