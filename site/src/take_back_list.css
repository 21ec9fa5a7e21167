.take-backs li { overflow-wrap: anywhere }
