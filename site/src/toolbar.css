.toolbar { display: contents; }
