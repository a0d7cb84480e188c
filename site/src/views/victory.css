.victory { display: grid; justify-items: center; gap: 0.8rem; text-align: center; }
h2 { font-size: 1.5rem; }
p { margin: 0; }
.row { justify-content: center; margin-top: 0.4rem; }

.choir {
  display: grid;
  grid-template-columns: repeat(4, minmax(0, 1fr));
  width: 100%;
  padding: 2.6rem 1rem 0.6rem;
  overflow: hidden;
  border-radius: 10px;
  background: linear-gradient(#0b1433, #1d6a6c 45%, #1b2c5e 74%, #8ea3d2 74.5%, #d3ddf4);
}
