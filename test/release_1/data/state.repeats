Θ”γϊhΤiφΡ<νS©uΚN1TΈoMa[ΟPρώςχΞΪ"