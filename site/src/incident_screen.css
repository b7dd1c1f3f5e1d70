h1, .alert { overflow-wrap: anywhere }
