Northvale Transit: Annual Report

1. The year in brief

Our trams and buses carried 284 million passengers, more than in any earlier year. Growth was strongest at weekends. Commuters have returned more slowly, since many offices still let their staff work from home.

Punctuality improved on every line but one. The exception was the airport route, where roadworks caused delays throughout the summer. Complaints fell by 12.5% all the same.

2. Finances

Revenue from fares rose to 612,450,000 euros. Costs rose faster, mainly because of the price of electricity. The city covered the shortfall, as it has done since 2021.

We renewed our loan from the Meridian Bank on better terms. The interest saved will be spent on maintenance. No dividend was paid.

The board has approved an increase in fares of 3.2%. Children and pensioners will not be affected. A cheaper ticket for short journeys is being considered, although no decision is expected before the spring.

3. The network

The extension to Eastfield opened in September, four months late. It has 9 stops and is 6.4 kilometres long. Passenger numbers there are already above the forecast.

Work on the harbour tunnel had to be stopped when water entered the northern shaft. Nobody was hurt. An independent engineer is now examining whether the ground was properly surveyed before digging began.

We ordered 45 electric buses. The oldest diesel vehicles will be sold or scrapped as the new ones arrive. Charging them will require a larger connection at the depot.

4. Our staff

At the end of the year we employed 5,870 people. Drivers remain hard to find. We have therefore shortened the training course and now pay trainees a full wage from their first day.

Assaults on staff are a growing concern. Ticket inspectors have been given cameras, and they no longer work alone after dark. The unions welcomed both measures.

5. Outlook

Helena Brandt will take over as chief executive in April. Her first task will be to agree a new contract with the city. We expect a small loss next year and a balanced budget by 2030.
