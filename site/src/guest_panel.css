.email { white-space: normal; overflow-wrap: anywhere }
