a { overflow-wrap: anywhere }
