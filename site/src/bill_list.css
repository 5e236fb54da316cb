.email { display: block; overflow-wrap: anywhere }
