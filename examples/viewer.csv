time,action,position
20,seek,60
115,pause,
125,resume,
215,quit,
