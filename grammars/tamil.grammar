// Tamil. A ten, a hundred, a thousand, a lakh or a crore changes its ending when more follows, and
// the word for a thousand is joined to the stem of its count.

[amount]
rupees = rupees {rupees} only
paise = {paise:before_noun} paise only
both = rupees {rupees} and {paise:before_noun} paise only

// A cheque may have the word for rupees, the word for only, or both already printed.
also rupees = {rupees} only
also rupees = rupees {rupees}
also rupees = {rupees}
also paise = {paise:before_noun} paise
also both = {rupees} and {paise:before_noun} paise only
also both = rupees {rupees} and {paise:before_noun} paise
also both = {rupees} and {paise:before_noun} paise

[number]
0..19 = #
20..99 by 10 = #0 | #0.more {rest}
100..999 by 100 = #00 | #00.more {rest}
1,000..1,999 by 1,000 = 1000 | 1000.more {rest}
2,000..99,999 by 1,000 = {count:stem}+thousand | {count:stem}+thousand.more {rest}
1,00,000..99,99,999 by 1,00,000 = {count:before_noun} lakh | {count:before_noun} lakh.more {rest}
1,00,00,000.. by 1,00,00,000 = {count:before_noun} crore | {count:before_noun} crore.more {rest}

[before_noun]
1 = 1.before_noun
2.. = {count:number}

[stem]
1..19 = #.stem
20..99 by 10 = #0.stem | #0.more {rest}

[words]
rupees = ரூபாய்
paise = பைசா
and = மற்றும்
only = மட்டும்
thousand = ாயிரம்
thousand.more = ாயிரத்து
lakh = இலட்சம்
lakh.more = இலட்சத்து
crore = கோடி
crore.more = கோடியே
1.before_noun = ஒரு

0 = பூஜ்ஜியம்
1 = ஒன்று
2 = இரண்டு
3 = மூன்று
4 = நான்கு
5 = ஐந்து
6 = ஆறு
7 = ஏழு
8 = எட்டு
9 = ஒன்பது
10 = பத்து
11 = பதினொன்று
12 = பன்னிரண்டு
13 = பதின்மூன்று
14 = பதினான்கு
15 = பதினைந்து
16 = பதினாறு
17 = பதினேழு
18 = பதினெட்டு
19 = பத்தொன்பது

20 = இருபது
20.more = இருபத்து
30 = முப்பது
30.more = முப்பத்து
40 = நாற்பது
40.more = நாற்பத்து
50 = ஐம்பது
50.more = ஐம்பத்து
60 = அறுபது
60.more = அறுபத்து
70 = எழுபது
70.more = எழுபத்து
80 = எண்பது
80.more = எண்பத்து
90 = தொண்ணூறு
90.more = தொண்ணூற்று
100 = நூறு
100.more = நூற்று
200 = இருநூறு
200.more = இருநூற்று
300 = முந்நூறு
300.more = முந்நூற்று
400 = நானூறு
400.more = நானூற்று
500 = ஐந்நூறு
500.more = ஐந்நூற்று
600 = அறுநூறு
600.more = அறுநூற்று
700 = எழுநூறு
700.more = எழுநூற்று
800 = எண்ணூறு
800.more = எண்ணூற்று
900 = தொள்ளாயிரம்
900.more = தொள்ளாயிரத்து
1000 = ஆயிரம்
1000.more = ஆயிரத்து

1.stem = ஓர
2.stem = இரண்ட
3.stem = மூவ
4.stem = நான்க
5.stem = ஐய
6.stem = ஆற
7.stem = ஏழ
8.stem = எட்ட
9.stem = ஒன்பத
10.stem = பத்த
11.stem = பதினோர
12.stem = பன்னிரண்ட
13.stem = பதின்மூன்ற
14.stem = பதினான்க
15.stem = பதினைந்த
16.stem = பதினாற
17.stem = பதினேழ
18.stem = பதினெட்ட
19.stem = பத்தொன்பத
20.stem = இருபத
30.stem = முப்பத
40.stem = நாற்பத
50.stem = ஐம்பத
60.stem = அறுபத
70.stem = எழுபத
80.stem = எண்பத
90.stem = தொண்ணூற
