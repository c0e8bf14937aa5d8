date,card,typed
2026-11-02,speak,yo hablo
2026-11-02,dog,el perro
2026-11-02,library,bibliotcea
2026-11-02,car,el auto rojo
2026-11-02,morning,Buenos dias!
2026-11-03,speak,yo habla
2026-11-03,dog,el pero
2026-11-03,library,biblioteca
2026-11-03,car,el coche roja
2026-11-03,spoke,ella dijo
2026-11-05,speak,yo hablo
2026-11-05,dog,el pwrro
2026-11-05,library,Biblioteca
2026-11-05,morning,buenosdías
