LxcvQx27yaU4
7CSKBodHVLa5
fpJ2Pdes1QY6
