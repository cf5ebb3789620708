.stake { margin-block: 0; overflow-wrap: anywhere }
