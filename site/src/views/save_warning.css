#unsaved { display: flex; flex-wrap: wrap; align-items: center; justify-content: end; border-color: #ffa6a6; color: #ffa6a6 }
p { flex: 1 1 5.5rem }
