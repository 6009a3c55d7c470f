what,amount,paid by,shared by
The cottage,£420,Marigold,everyone
Cheese,£86.40,Marigold,everyone
Petrol,£64.15,Tom,Tom; Anil; Chloé
Fish and chips,£47.50,Anil,everyone
Kayaks,£90,Chloé,Chloé; Tom; Bea
More cheese,£38.20,Marigold,everyone
Pub quiz,£12,Bea,Bea; Anil; Marigold
Wine,£55.80,Tom,Marigold; Tom; Chloé; Bea
Ice creams,£14.50,Anil,everyone
Castle tickets,£51,Bea,Bea; Marigold; Anil
