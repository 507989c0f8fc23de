// Indian English, worded exactly as the older C module words it.

[amount]
rupees = rupees {rupees} only
paise = rupees {rupees} and {paise} paise only
both = rupees {rupees} and {paise} paise only

[number]
0..19 = #
20..99 by 10 = #0 | #0 {rest}
100..999 by 100 = {count} hundred | {count} hundred {rest}
1,000..99,999 by 1,000 = {count} thousand | {count} thousand {rest}
1,00,000..99,99,999 by 1,00,000 = {count} lakh | {count} lakh {rest}
1,00,00,000.. by 1,00,00,000 = {count} crore | {count} crore {rest}

[words]
0 = Zero
1 = One
2 = Two
3 = Three
4 = Four
5 = Five
6 = Six
7 = Seven
8 = Eight
9 = Nine
10 = Ten
11 = Eleven
12 = Twelve
13 = Thirteen
14 = Fourteen
15 = Fifteen
16 = Sixteen
17 = Seventeen
18 = Eighteen
19 = Nineteen
20 = Twenty
30 = Thirty
40 = Forty
50 = Fifty
60 = Sixty
70 = Seventy
80 = Eighty
90 = Ninety
hundred = Hundred
thousand = Thousand
lakh = Lakh
crore = Crore
rupees = Rupees
paise = Paise
and = and
only = Only
