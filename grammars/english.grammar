// Indian English, worded exactly as the older C module words it.

[amount]
rupees = rupees {rupees} only
paise = rupees {rupees} and {paise} paise only
both = rupees {rupees} and {paise} paise only
also rupees = {rupees:rupees} only
also rupees = {rupees:rupees}
also paise = {rupees:rupees} and {paise:paise} only
also paise = {rupees:rupees} and {paise:paise}
also paise = {paise:paise} only
also paise = {paise:paise}
also both = {rupees:rupees} and {paise:paise} only
also both = {rupees:rupees} and {paise:paise}

[number]
0..19 = #
20..99 by 10 = #0 | #0 {rest}
100..999 by 100 = {count} hundred | {count} hundred {rest}
1,000..99,999 by 1,000 = {count} thousand | {count} thousand {rest}
1,00,000..99,99,999 by 1,00,000 = {count} lakh | {count} lakh {rest}
1,00,00,000.. by 1,00,00,000 = {count} crore | {count} crore {rest}
also 100..999 by 100 = {count} hundred | {count} hundred and {rest}
also 1,000..99,999 by 1,000 = {count} thousand | {count} thousand and {rest}
also 1,00,000..99,99,999 by 1,00,000 = {count} lakh | {count} lakh and {rest}
also 1,00,00,000.. by 1,00,00,000 = {count} crore | {count} crore and {rest}
also 1,100..9,999 by 100 = {count} hundred | {count} hundred {rest}
also 1,100..9,999 by 100 = {count} hundred | {count} hundred and {rest}

[words]
0 = Zero
1 = One
2 = Two
3 = Three
4 = Four
5 = Five
6 = Six
7 = Seven
8 = Eight
9 = Nine
10 = Ten
11 = Eleven
12 = Twelve
13 = Thirteen
14 = Fourteen
15 = Fifteen
16 = Sixteen
17 = Seventeen
18 = Eighteen
19 = Nineteen
20 = Twenty
30 = Thirty
40 = Forty
50 = Fifty
60 = Sixty
70 = Seventy
80 = Eighty
90 = Ninety
hundred = Hundred
thousand = Thousand
lakh = Lakh
crore = Crore
rupees = Rupees
paise = Paise
and = and
only = Only
also lakh = Lac
also lakh = Lacs
also lakh = Lakhs
also crore = Crores
also rupees = Rupee
also rupees = Rs
also rupees = Rs.
also rupees = INR
also paise = Paisa
also only = Only.

// The also lines of [amount] use these two forms, to read a unit on either side of its number.
// The word for rupees may also be left out, as it is on a cheque that has it printed.

[rupees]
also 0.. = rupees {count:number}
also 0.. = {count:number} rupees
also 0.. = {count:number}

[paise]
also 1..99 = {count:number} paise
also 1..99 = paise {count:number}
