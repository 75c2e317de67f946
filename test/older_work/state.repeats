ЯкрsqС]Љ7цк‘¶„ЪХЈЧ aШ¶ВйSвd!I