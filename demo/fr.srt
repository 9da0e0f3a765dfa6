1
00:00:01,000 --> 00:00:03,100
Tu as reçu mon e-mail ?

2
00:00:03,200 --> 00:00:06,000
<i>Retrouve-moi au phare
à neuf heures.</i>

3
00:00:07,000 --> 00:00:07,900
Pourquoi ?

4
00:00:08,000 --> 00:00:10,000
Parce que la lampe vient de s'éteindre.
