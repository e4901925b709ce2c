# Gravel the Long Road

`gravel` directs the crews that resurface one rural road, by text message.

    gravel check examples/kimana.json    # looks for mistakes in a road file
