
3243989220 22293 37 2 5784
