v2.b6926d3e.gZfwogTYXRmHw95f4QChAgEXD12D9GFwZ12Igout-LIYlhloAVheAAAAAAAAAAAAAAAAAAAAAAAAAAAAAAAAAAAAAAAAAAAAAAAAAAAAAAAAAAAAAAAAAAAAAAAAAAAAAAAAAAAAAAAAAAAAAAAAAAAAAAAAAAAAAAAAAAAAAAAAAAAAAADARAjAGJJgAWDAD8KhA-VEqaFzxMI99lJNdWNoIGxvdmUsIFpvw6sgeHiCi634shngARl8AcDZ4sBECA
