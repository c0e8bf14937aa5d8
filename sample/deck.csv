id,prompt,answer
dog,the dog,(el) perro
but,but,pero
speak,I speak,(yo) habl[o]
spoke,she spoke,(ella) habl[ó]
car,the red car,(el) coche/auto/carro roj[o]
morning,good morning,buen[os] días; buen día
library,library,biblioteca
