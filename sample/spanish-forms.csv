set,form
article,el
article,la
article,lo
article,los
article,las
article,un
article,una
article,unos
article,unas
preposition and article,a
preposition and article,al
preposition and article,de
preposition and article,del
pronoun,él
pronoun,le
pronoun,les
pronoun,lo
pronoun,la
pronoun,los
pronoun,las
pronoun,os
pronoun,uno
verb,-ar
verb,-er
verb,-ir
verb,-ando
verb,-iendo
verb,-ado
verb,-ido
verb,-o
verb,-as
verb,-a
verb,-amos
verb,-áis
verb,-an
verb,-es
verb,-e
verb,-emos
verb,-éis
verb,-en
verb,-imos
verb,-ís
verb,-é
verb,-aste
verb,-ó
verb,-asteis
verb,-aron
verb,-í
verb,-iste
verb,-ió
verb,-isteis
verb,-ieron
verb,-aba
verb,-abas
verb,-ábamos
verb,-abais
verb,-aban
verb,-ía
verb,-ías
verb,-íamos
verb,-íais
verb,-ían
verb,-ad
verb,-ed
verb,-id
verb,-aré
verb,-arás
verb,-ará
verb,-aremos
verb,-aréis
verb,-arán
verb,-aría
verb,-arías
verb,-aríamos
verb,-aríais
verb,-arían
verb,-eré
verb,-erás
verb,-erá
verb,-eremos
verb,-eréis
verb,-erán
verb,-ería
verb,-erías
verb,-eríamos
verb,-eríais
verb,-erían
verb,-iré
verb,-irás
verb,-irá
verb,-iremos
verb,-iréis
verb,-irán
verb,-iría
verb,-irías
verb,-iríamos
verb,-iríais
verb,-irían
verb,-ara
verb,-aras
verb,-áramos
verb,-arais
verb,-aran
verb,-iera
verb,-ieras
verb,-iéramos
verb,-ierais
verb,-ieran
verb,-ase
verb,-ases
verb,-ásemos
verb,-aseis
verb,-asen
verb,-iese
verb,-ieses
verb,-iésemos
verb,-ieseis
verb,-iesen
plural,-
plural,-s
plural,-es
plural with a new spelling,-z
plural with a new spelling,-ces
plural with a new spelling,-ón
plural with a new spelling,-ones
plural with a new spelling,-és
plural with a new spelling,-eses
gender,-o
gender,-a
gender,-os
gender,-as
gender after a consonant,-or
gender after a consonant,-ora
gender after a consonant,-ores
gender after a consonant,-oras
gender after a consonant,-ol
gender after a consonant,-ola
gender after a consonant,-oles
gender after a consonant,-olas
gender after a consonant,-és
gender after a consonant,-esa
gender after a consonant,-eses
gender after a consonant,-esas
gender after a consonant,-án
gender after a consonant,-ana
gender after a consonant,-anes
gender after a consonant,-anas
