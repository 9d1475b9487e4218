# Utiliser la presse

Lisez ce chapitre avant votre premier service. Attendez l'arrêt complet des
rouleaux avant d'ouvrir le capot. N'y mettez jamais la main tant que le voyant
est allumé. Portez des gants.

# En cas de blessure

Appuyez sur le bouton rouge marqué « Arrêt ». Appelez ensuite le Dr Roy au
poste 214. La trousse de secours, près de la porte, est vérifiée chaque lundi.
Signalez tout accident à votre responsable le jour même, aussi bénin soit-il.
