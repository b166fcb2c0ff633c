v2.0fa2a2b6.ghYsl_DgogTYXRmHw95f4QChAgEXD12D9GFwZ12Igout-LIYlhloAVheAAAAAAAAAAAAAAAAAAAAAAAAAAAAAAAAAAAAAAAAAAAAAAAAAAAAAAAAAAAAAAAAAAAAAAAAAAAAAAAAAAAAAAAAAAAAAAAAAAAAAAAAAAAAAAAAAAAAAAAAAAAAAADARAjAGJJgAWDAD8KhA-VEqaFzxMI99lFNZWV0IG1lIDE0LzIgYXQgOIKLrfiyGeABGXwBwNniwEQI
