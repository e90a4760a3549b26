Plan, with base pay of 40,000

Sales above   Rate
          0  5.00%

Type     Verdict  People  Effort    Sales     Pay  Pay p10  Pay p90  Over offer
Rookie   works         8   41.2%  285,218  54,261   48,778   59,743       5,416
Steady   works        12   42.3%  453,861  62,693   58,331   67,055       4,282
Veteran  coasts        4   14.5%  500,616  65,031   61,823   68,239       5,671
Star     leaves        3       -        -       -        -        -     -29,702

Sales   9,730,542
Pay     1,446,527
Profit  1,472,636

Spread of pay: p10 52,001, median 61,320, p90 66,749
Would coast: Veteran
Would quit: Star
