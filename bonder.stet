// Spreads a live video's packets over several unreliable mobile connections.
