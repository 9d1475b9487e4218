- Des gants.
- Des bottes.

Démarrez la presse.
