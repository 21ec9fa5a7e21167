.editor { max-width: 40rem }
.editor .card { --gap: 0.6rem }
.editor select { max-width: 16rem }
