/* A blank title's stand-in is the scene's name, so it reads like any other. */
.title, .title::placeholder {
  color: #ffe9c4;
  font: 1.05rem var(--font-heading);
}

.title { field-sizing: content; min-height: 0; max-height: none; resize: none; }

.title:focus::placeholder { opacity: 0.45; }
