1.1.1 {{vfdDirAdEc}} gives the name {{itrans: vRRiddhi}} to three vowels.
Compare {{slp1: iko yaRaci 6.1.77}}, and the paradigm of {{rAmaH}}.
The rule for {{zivAdi}} stems is 4.1.112.
The first of the {{"sivasuutraa.ni}} is {{velthuis: a{}iu.n}}.
