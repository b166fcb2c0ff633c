v2.c8b0dc57.ghYsl_DgogTYXRmHw95f4QChAgEXD12D9GFwZ12Igout-LIYlhloAVheAAAAAAAAAAAAAAAAAAAAAAAAAAAAAAAAAAAAAAAAAAAAAAAAAAAAAAAAAAAAAAAAAAAAAAAAAAAAAAAAAAAAAAAAAAAAAAAAAAAAAAAAAAAAAAAAAAAAAAAAAAAAAADARAjAGJJgAWDAD8KhA-VEqaFzxMI99lJMb3ZlIHlvdeKApiBhbHdheXOCi634shngARl8AcDZ4sBECA
