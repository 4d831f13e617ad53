# Shares of the Crumb

A coalition game for the terminal, in which six households bargain over hauling an enormous crumb.
